# Marks for lunchbox lids
A UDP server that issues short marks for lunchbox lids. SPEC.md says what it's for.
