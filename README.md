# Prices Chasing Wages

A library, called from Rust, that steps a toy economy a week at a time. SPEC.md describes it.
