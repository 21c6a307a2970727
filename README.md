# Conducting a Language

Direct a choir's pronunciation through the centuries. SPEC.md has the idea.
