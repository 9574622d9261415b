# Notes

## Open questions about the spec
None.

## Rules that must always hold
1. A document that's converted to an accepted style and back has the same cases and the same values. A shared field stays shared, and a case's field stays the case's.
2. An untagged style is refused if two cases overlap, and the refusal shows a value that really fits both. Where there are shared fields, that's a whole object, with the required ones in it.
3. In an accepted style, no tag, shared field or case's field can overwrite another or be taken for one.
4. No two cases of a variant share a tag.
5. A style in which nothing can be confused is accepted. The one exception is a clash of names, which goes by what a record or a variant's shared fields list or allow, even if no document could have it. So unlisted fields clash with an inner tag or a shared field, unless its name is ruled `:absent`.
6. A document that doesn't fit the schema is rejected. No case is guessed, and no field is dropped.
7. For a given schema, converting or rejecting a document takes time in proportion to its size, however it nests, and with shared fields too.

## Other rules
- "Preserves" means cases and contents, not bytes. Whitespace and string escapes aren't kept, a tag field comes back first in its object, and shared fields come back before their case's part.
- A schema isn't refused for being costly to check. README.md warns of the kinds that are.
- Both of a converter's styles are checked, against every definition in the schema, even one that the root doesn't use.
- A refusal gives only the first problem that's found. A rejection gives only the first mismatch, and its path is a JSON Pointer into the source document. A variant's shared fields are checked before its tag and its case, wherever they are in the object.
- A wrapped bare case is also read from `{"tag":null}`, and a side-by-side one with null contents. Both spellings count in the search for overlaps. Neither is written, except that the first is the only spelling beside shared fields.
- Untagged cases don't overlap if one of their required shared fields has no finite value, since no whole object fits them.
- A case that holds something needs its contents field, even if the contents are nullable.
- A missing optional field and a null one are different, and each stays as it is.
- An object that repeats a name, or a string with half a surrogate pair, is rejected, since reading it would lose something.
- Renamed tags have no effect on an untagged variant.
- A definition that has no finite value is allowed. A document that needs one is rejected.
