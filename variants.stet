// Rewrites JSON documents from one way of tagging variants to another.

pub module
