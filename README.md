# Pool chemical pulse doser
A library that a pool controller in Rust calls to dose chlorine and acid. SPEC.md says what it has to do.
