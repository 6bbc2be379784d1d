# skidflow

Tells the controller of a reverse-osmosis skid when its membranes need cleaning. SPEC.md describes it.
