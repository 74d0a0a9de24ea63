# Outline with mirrored branches

An HTTP outlining service in which one branch can appear in several places.
