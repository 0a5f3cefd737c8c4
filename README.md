# accent-spacing

Fixes accent collisions in a font, and compresses the adjustments into classes.
