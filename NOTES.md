# Notes

## Open questions
- **Which side of a "/" cut is read first?** Its upper side is its left side, so "upper or right" names both. For now, a cut that's at most 45° from level is read upper side first, and a steeper one right side first.
- **What happens to a balloon that a cut slides over?** The spec only says that it keeps its panel. Left where it was, it would look like part of the next panel, so for now it's pushed back into its own, and the caller is told.

## Rules that must always hold
1. Panels never overlap, and there's always a gutter between them.
2. No edit squeezes a panel away, and an edit that's refused changes nothing.
3. Reading order lists every panel once, taking the upper or right side of each cut first.
4. Sliding a cut never transfers a balloon to another panel.
5. No cut or rejoin loses a balloon, and a balloon's centre is always inside its panel.
6. I'm warned of every balloon near the binding, and of every two-page picture whose pages don't face each other, and of nothing else.
