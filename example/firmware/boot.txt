This stands in for a boot loader.
