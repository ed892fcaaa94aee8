# bestroute

Traces how the shortest-path tree changes as the exchange rate between two edge costs varies.
