# Dabke Line Formation Book

A library for Rust that tracks who holds whose hand through a dabke piece, and shows which steps
break when a dancer or a phrase changes.
