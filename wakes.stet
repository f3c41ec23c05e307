// Simulates the wakes in a wind farm, step by step, for a control program written in C.
