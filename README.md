# Self-moving game board

A TCP server that simulates a xiangqi board which slides its own pieces with a hidden magnet.
