# cellswitch

A library written in Stet, which Stet, Python, Go, Rust, C, JavaScript, Swift and Kotlin can call.

    stet test                         # checks the code and runs its tests
    stet build --lib python -o dist/python   # writes a Python package. Also go, rust, js or wasm

- The .stet file in this folder is the library, and other languages can call each `export fn` in it. Its tests go in a .tests file of the same name.

- package.stet names the oldest Stet that the library needs, and any packages that you add from elsewhere.
- AGENTS.md has instructions for coding agents. `stet doc first library` prints the guide to the language and to libraries.
