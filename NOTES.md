# Notes

## Open questions about the spec
- **Does "preserves" mean the same bytes?** We take it to mean the same cases and contents. Whitespace and string escapes aren't kept, and a tag field comes back first in its object.
- **Should an inner tag be allowed in an object that may have unlisted fields?** One of them could have the tag's name, so we refuse the style, unless the record declares that name `:absent`. The alternative is to accept the style and then fail on some valid documents.
- **Should an inner tag be refused over a clash that no document could have?** A record may list the tag's name with a shape that has no value, such as `:text_in([])`, or a case may hold a shape that has no finite value. We go by what's listed and refuse, though rule 5, read strictly, would accept.
- **Should a schema that's very costly to check be refused?** README.md's limits list three kinds, and two of them can use up all of memory. The spec sets no limit and wants a value for every overlap, so we do the work. The alternative is a limit that the caller can change, which matters if schemas come from strangers.

## Rules that must always hold
1. A document that's converted to an accepted style and back has the same cases and the same contents.
2. An untagged style is refused if two cases overlap, and the refusal shows a value that really fits both.
3. A tag never overwrites a real field.
4. No two cases of a variant share a tag.
5. A style in which nothing can be confused is accepted.
6. A document that doesn't fit the schema is rejected. No case is guessed, and no field is dropped.
7. For a given schema, converting or rejecting a document takes time in proportion to its size, however it nests.

## Other rules
- Both of a converter's styles are checked, against every definition in the schema, even one that the root doesn't use.
- A refusal gives only the first problem that's found. A rejection gives only the first mismatch, and its path is a JSON Pointer into the source document.
- A wrapped bare case is also read from `{"tag":null}`, and a side-by-side one with null contents. Both spellings count in the search for overlaps, and neither is written.
- A case that holds something needs its contents field, even if the contents are nullable.
- A missing optional field and a null one are different, and each stays as it is.
- An object that repeats a name, or a string with half a surrogate pair, is rejected, since reading it would lose something.
- Renamed tags have no effect on an untagged variant.
- A definition that has no finite value is allowed. A document that needs one is rejected.
