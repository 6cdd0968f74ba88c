# Deciding With Whoever Is Awake

Village computers that sleep unpredictably extend one shared booking log. SPEC.md has the brief,
and NOTES.md the rules.
