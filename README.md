# Results Mirror Keeper

Keeps a fleet of exam results mirrors loaded with the right provincial files. See SPEC.md.
