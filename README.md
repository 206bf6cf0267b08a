# handrank

Proposes which hands should beat which for an invented deck. It's being built: see SPEC.md.
