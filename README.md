# persistorder
Watches stores, flushes and fences to simulated persistent memory, and reports data that might not be durable when its commit flag is.
