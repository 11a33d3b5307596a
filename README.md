# catchup

Builds a static app catalog with a small set of change files. See SPEC.md.
