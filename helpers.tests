import json { Tree }

pub fn tree(text: Str) -> Tree { Tree.read_json(text) else panic("a test's JSON is valid") }
