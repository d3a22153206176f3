# Haul Sequence Release Gate
A TCP server that reassembles the haul records that fishing vessels send in fragments.
