# Notes

## Open questions about the spec
There are none.

## Rules that must always hold
1. A document that's converted to an accepted style and back has the same cases and the same values. A shared field stays shared, and a case's field stays the case's. The way back is rejected only if the document was under 1 GiB thanks to its short old tags.
2. An untagged style is refused if two cases overlap, and the refusal shows a value that really fits both. Where there are shared fields, that's a whole object, with the required ones in it. A value that's written with old tags counts too.
3. In an accepted style, no tag, shared field or case's field can overwrite another or be taken for one. An old tag counts as a tag, though it's never written.
4. No two cases of a variant share a tag, whether it's current or old.
5. A style in which nothing can be confused is accepted. The one exception is a clash of names, which goes by what a record or a variant's shared fields list or allow, even if no document could have it. So unlisted fields clash with an inner tag or a shared field, unless its name is ruled `:absent`.
6. A document that doesn't fit the schema is rejected. No case is guessed, and no field is dropped.
7. For a given schema, converting or rejecting a document takes time in proportion to its size, however it nests, and with shared fields or old tags too. Where a fixed string in a field tells untagged cases apart, the order of the fields at most doubles the time.
8. A document with old tags converts to just what it would with the current ones. A case is always written with its current tag.
9. Only tags are respelled. A text value or a record's field that's spelled like an old tag stays as it is.
10. Within the limits that README.md gives for a build, a valid document converts. Past them it's rejected, and never crashes the caller. So nothing may recurse through a document further than the converter's `max_depth`.

## Other rules
- "Preserves" means cases and contents, not bytes. Whitespace and string escapes aren't kept, a tag field comes back first in its object, and shared fields come back before their case's part.
- Checking has no cap, so a schema isn't refused for being costly. README.md lists the kinds that are costly to check or to read. Cases that one required field plainly tells apart are checked quickly, whatever else they hold, and wherever that field is listed.
- Both of a converter's styles are checked, against every definition in the schema, even one that the root doesn't use. The target's old tags are checked too, since any converter can be reversed.
- A refusal gives only the first problem that's found. A rejection gives only the first mismatch, and its path is a JSON Pointer into the source document, with each tag as it's spelled there. A variant's shared fields are checked before its tag and its case, wherever they are in the object.
- A rejection that comes from reading an untagged value as one of its cases names the nearest such case as an assumption, even if it's the variant's only one. One for a limit names none, since it blames no field.
- A stray field beside a wrapper's tag, side-by-side contents or a bare case is named in the reason, and the path is its object's. It's the first such field, or the second tag of a wrapper that has only tags.
- A wrapped bare case is also read from `{"tag":null}`, and a side-by-side one with null contents. Both spellings count in the search for overlaps. Neither is written, except that the first is the only spelling beside shared fields.
- Untagged cases don't overlap if one of their required shared fields has no finite value, since no whole object fits them.
- A case that holds something needs its contents field, even if the contents are nullable.
- A missing optional field and a null one are different, and each stays as it is.
- An object that repeats a name, or a string with half a surrogate pair, is rejected, since reading it would lose something. The offset is that of the second key's opening quote, or of the half's backslash. A key is shown as a log would show it, so one of over 1,000 bytes is cut short.
- Renamed tags and old tags have no effect on an untagged variant.
- A definition that has no finite value is allowed. A document that needs one is rejected.
