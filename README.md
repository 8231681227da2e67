# What Is Suddenly News

A TCP server that collects headlines from feed readers. SPEC.md says what it's for.
