# Notes

## Open questions about the spec
There are none.

## Rules that must always hold
1. A document that's converted to an accepted style and back has the same cases and the same values. A shared field stays shared, and a case's field stays the case's. The way back is rejected only if the document was under 1 GiB thanks to its short old tags.
2. An untagged style is refused if two cases overlap, and the refusal shows a value that really fits both. Where there are shared fields, that's a whole object, with the required ones in it. A value that's written with old tags counts too.
3. In an accepted style, no tag, shared field or case's field can overwrite another or be taken for one, so no two cases of a variant share a tag. An old tag counts as a tag, though it's never written.
4. A style in which nothing can be confused is accepted. The one exception is a clash of names, which goes by what a record or a variant's shared fields list or allow, even if no document could have it.
5. A document that doesn't fit the schema is rejected. No case is guessed, and no field is dropped.
6. Only tags are respelled, and always to the current one. So a document with old tags converts to just what it would with the current ones, and a text value or a record's field that's spelled like an old tag stays as it is.
7. For a given schema, converting or rejecting any document takes time in proportion to its size. Where a fixed string in a field tells untagged cases apart, the order of the fields at most doubles the time.
8. Within the limits that README.md gives for a build, a valid document converts. Past them it's rejected, and never crashes the caller. So nothing may recurse through a document further than the converter's `max_depth`.

## Other rules
- Whitespace and string escapes aren't kept.
- A missing optional field and a null one are different values.
- A case that holds something needs its contents field, even if the contents are nullable.
- A wrapped bare case is also read from `{"tag":null}`, and a side-by-side one with null contents. Both spellings count in the search for overlaps.
- Renamed tags have no effect on an untagged variant.
- A definition that has no finite value is allowed. A document that needs one is rejected.
- An inner tag isn't refused for clashing with a held variant's tag if that variant has no cases, or has an inner tag and holds only itself, since nothing is ever written there.
- Untagged cases don't overlap if one of their required shared fields has no finite value, since no whole object fits them.
- A style is checked against every definition in the schema, even one that the root doesn't use. The target's old tags are checked too, since any converter can be reversed.
- A refusal gives only the first problem that's found. The source style is checked before the target, and a name that the schema doesn't have comes before any other problem in its style.
- A rejection gives only the first problem too. A syntax error comes first, then a repeated key, then half a surrogate pair, and then the first mismatch. A variant's shared fields are checked before its tag and its case, wherever they are in the object.
- A rejection names the untagged case that it assumed even if that's the variant's only one. One for a limit names none, since it blames no field.
- Of several stray fields, a rejection names the first, or the second tag of a wrapper that has only tags. Beside a wrapper's tag, side-by-side contents or a bare case, its path is their object's.
- The offset for a repeated key is that of the second key's opening quote, and for half a surrogate pair, that of its backslash. A key is shown as a log would show it, so one of over 1,000 bytes is cut short.
