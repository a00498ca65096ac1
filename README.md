# cleancopy

Carries edits made to a plain view of a text back into the original, and keeps the markup, escapes and spacing that the view left out.
