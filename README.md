# Simulator Approach Setup

A full-screen form for the starting state of a simulated landing.
