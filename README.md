# Spot the Changed Umbrella

Makes spot-the-difference puzzles of a rainy street, as SVG.
