# Puzzle Test Solving Desk

An HTTP service that sends number grid puzzles to test solvers, checks their answers and grades
difficulty after allowing for each solver's speed. SPEC.md has the brief.
