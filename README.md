# ldpc
Builds low-density parity-check codes, and decodes them from confidence scores. SPEC.md describes it.
