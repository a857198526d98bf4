# Delayed Practice Mirror

A frame ring for sign language practice. See SPEC.md and NOTES.md.
