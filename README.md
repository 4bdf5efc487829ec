# namematch
Compares names of organizations, products or places word by word. It's being built: see SPEC.md.
