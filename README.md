# branchmap

Maps the parallel paths to a list of destinations in a simulated network.
