# Blink and Find It

An observatory game for the terminal. Flip between star fields to spot asteroids, then spend scarce
telescope time to find them again before their trails go cold.
