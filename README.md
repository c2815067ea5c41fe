# Sales Territory Balancer

A TCP server that redraws connected sales territories to even out workload.
