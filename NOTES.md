# Notes

## Open questions
- SPEC.md adds up "roots, cycles and undecided pixels", and also asks for runaway guesses. Which are
  those? Here they're undecided, and are shown as a part of that count.
- SPEC.md doesn't say how a method is damped. Here every step is multiplied by a fixed factor.

## Rules that must always hold
1. A pixel that never converges is never given a root's color.
2. A repeated root gets one color, and two different roots never share one.
3. Each root keeps its color across all methods.
4. The counts for roots, cycles and undecided pixels add up to the picture's size.
5. The path that I trace is the one that the method takes, and it ends as the map says it does.
