This stands in for a kernel.
