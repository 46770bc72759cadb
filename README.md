# panes

A window system for the console of a simulated icebreaker. Overlapping panels share one framebuffer, and only what has changed or been uncovered is repainted.
