This stands in for a root file system.
