# marbles

Designs a marble run that deals into cups in the proportions you ask for. SPEC.md has the brief.
