# Active Frame Broker
A TCP server that owns a robot cell's frame table. SPEC.md says what it's for.
