# Reviews

## 2027-01-08, at 2e39e46
One bug, which is in speed. I saw no wrong answer, panic or packed file that wouldn't load.

### Bug: a search for 10 or 12 strokes takes minutes, if the strokes have other forms
**Input.** A table of 98,000 characters of up to 30 strokes, split down to single strokes, as in
README.md's timings. It has five lines of forms, so that a student can type just the five kinds of
stroke. No two pieces share a form. `table(98000)` gives its text, which packs as version 3 around 2:

```python
import random
def table(size):
    rng = random.Random(1)
    forms = {"一": "㇀", "丨": "亅", "丿": "㇒", "丶": "㇏", "乙": "㇕㇆㇇㇟㇜㇗㇙㇖"}
    rows = {s: 1 for kind in forms for s in kind + forms[kind]}
    strokes = dict(rows)
    names = [chr(0x20000 + n) for n in range(size)]
    def drawn(count):
        if count == 1:
            kind = rng.choices("一丨丿丶乙", [30, 19, 16, 17, 18])[0]
            return rng.choice(forms[kind]) if rng.random() < (0.9 if kind == "乙" else 0.2) else kind
        cut = rng.randint(1, count - 1)
        return rng.choice("⿰⿱⿻⿵") + drawn(cut) + drawn(count - cut)
    early = lambda end: names[rng.randrange(1 + rng.randrange(end))]
    for at, name in enumerate(names):
        while strokes.get(name, 99) > 30:
            rows[name] = drawn(rng.randint(2, 7)) if at < 400 else rng.choice("⿰⿰⿱") + early(214) + early(min(at, size // 8))
            strokes[name] = sum(strokes.get(part, 0) for part in rows[name])
    return "".join([f"{k} {v}\n" for k, v in rows.items()] + [f"{k} = {' '.join(v)}\n" for k, v in forms.items()])
```

Ask for these pieces, with no positions and `limit: 20`:

| Pieces | Took | With `is_exact` | With `table(20000)` |
|-|-|-|-|
| 丶乙一丨丿乙 | 6 s | 0.003 s | 0.9 s |
| 丶乙一丨丿乙一一 | 31 s | 0.02 s | 4 s |
| 丶乙一丨丿乙一一丨乙 | 98 s | 0.02 s | 11 s |
| 丶乙一丨丿乙一一丨乙丿丶 | 316 s | 0.03 s | 23 s |

**Right answer.** The same matches, in a second or so. A student could make these requests, and
README.md gives 0.1 s for "7 to 12 strokes, as a student might give them". It warns of pieces that
compete, but its worst time is 40 s, for a contrived request. And little work is needed: with each
form written as its plain stroke and no lines of forms, the last two requests take 0.12 s, and give
the same characters and strokes left (all 30,779 for ten pieces, and the first 20 for twelve).

**What it did.** It gave those matches after the times above, on a server. On a similar table with
only one form for each stroke, twelve strokes took 7 s.

### For the owner to decide
These are known gaps in README.md or NOTES.md. I tried each, and each could hurt a student.
- **A nested split with a circled number can show the wrong character.** With `与 ⿹②一`, `马 ⿹②一`
  and `吗 ⿰口⿹②一`, 与 finds 吗, which has no 与, and 马 doesn't. That goes against rules 1 and 2,
  with no warning from `pack`. Circled numbers make such clashes likelier, since any two parts with
  as many strokes are written alike. `吉 ⿱⿱十一口` is likewise found by 土 and not by 士.
- **A row of three hides its first two parts as a piece.** 林 doesn't find `彬 ⿲木木彡`.
- **An enclosure has no left or top.** In the demo's table, 辶 on the left finds nothing, and nor does
  广 on the left or at the top.
- **Twelve radicals can take over a second** if most radicals are made of the same few pieces. With
  only 20 of 214 unsplit, and all forms drawn from the commonest 24, they took up to 2.3 s, or 6 s
  around version 1. With 60 unsplit, the worst was 0.3 s. I took the first as unlike real characters.

### What else I tried
All through a separate program that adds the package as README.md says.
- 75,000 searches of 3,000 generated tables, against a model that I wrote from NOTES.md. All agreed.
  They had up to 1,500 characters, all three versions, every mark, positions, forms, exact pieces,
  limits, ties, circled numbers with and without lines, and mixed line endings.
- Either side of version 2's bounds on parts, nodes and depth, with a circled number at the edge, and
  of 2^32 - 1 strokes.
- Odd text: an empty table, byte order marks, `=` and digits as names, wide digits, a variation
  selector, a published table's `[GTKV]`, and a circled number that contains itself.
- A million pieces, 20,000 copies of a piece that has a form, and packing a full-size table as a
  program is built.

I didn't try a real table or a tablet, or forge any files.

## 2027-01-08, a second review, at 2bab1d2
One more bug, which is in shipping. I saw no wrong answer or panic. The code hasn't changed since
the review above, so its bug is still open.

### Bug: a program that imports the package can't be released
**Input.** In a new folder, follow README.md:

    stet new . tool
    stet add PATH/TO/THIS/FOLDER school/hanparts
    # Put README.md's first example in src/main.stet, and delete the starter's tests.
    stet release

**Right answer.** A release that prints 沐 0, 淋 4 and 湘 5. SPEC.md asks for "a package that other
programs import", and `stet release` is how such a program is shipped. The same steps do give a
release with the package as it was at 5892778, without the example's line of forms.

**What it did.** After about 70 s it built nothing, and said:

    release: FAILED: 2 claims aren't proved (deps/school.hanparts/src/any_form.stet:17,
    deps/school.hanparts/src/forest/proofs/writer.stet:51).

For both, "the search reached its limit", and it gave no counterexample. The program's own
`stet prove` fails on the same two.
- It does the same with `--fresh`, with `--thorough --fresh`, in a project that has only that one
  source file, and after copying this package's proofs/found/ into the program's.
- A program that only loads embedded bytes and searches them, as a tablet's would, fails on the
  first of the two.
- `stet build` works, and gives the right answer, but isn't for shipping. `stet prove deps` passes
  in the program, but the release still fails afterward.
- In this folder, `stet prove --fresh`, `stet release` and `stet release demo/main.stet` all pass,
  so nothing here shows it.

### For the owner to decide
- **The middle of a row of three counts as right or bottom.** NOTES.md says so, but it goes against
  rule 2 as a student would read it. 口 at the bottom finds `亨 ⿳亠口了`, and 氵 on the right finds
  `衍 ⿲彳氵亍`. She can't ask for the middle. The last two also count as any character with that
  split, so `不 ⿱一③` finds `甲 ⿳口一③`, whatever that ③ looks like.
- **A piece is missed if a nested split draws it in another order,** with no warning from `pack`.
  `早 ⿱日十` doesn't find `章 ⿱⿱立日十`, and `中 ⿻口丨` doesn't find `仲 ⿰亻⿻丨口`. The clash of 土 and 士
  also spreads upward: `吉 ⿱士口` doesn't find `喆 ⿰⿱⿱十一口⿱⿱十一口`, though no other character has
  吉's split.
- **An index can take twice rule 6's megabyte.** README.md's 0.87 MB is for one shape of table. With
  98,715 characters, of which 40% have a nested split or a row of three, I measured 1.4 MB. With a
  quarter like that, and both halves drawn from 12,000 pieces, it was 2.1 MB. Version 1 holds either
  in under 1.1 MB, and their files are under 0.85 MB. I don't know which shape a real table has.
- **A true description of one character can take 10 s and 0.9 GB,** with no forms. README.md warns
  of this only with contrived requests. I used the table above, with each form written as its plain
  stroke, and asked for all of a character's strokes, each in a position that it really has. The
  worst of 60 requests for 17 to 20 strokes took that long, and the next took 1.5 s. For 13 to 16
  strokes the worst was 0.6 s, and for up to 12 it was 0.2 s.

### What else I tried
All through programs that I didn't commit.
- Every truncation and every flipped bit of the demo's table, as versions 1 and 2 and as version 3
  around each. All were refused. Of a million forgeries with right checksums, 117,000 loaded, and
  none of those panicked or was slow to search.
- Rule 11, on 400 generated tables, each with and without forms. A third gave a circled number a
  line. All packed to the same bytes as at fc5541a.
- The same tables packed by the first release (5892778). Its files opened, and 16,000 searches gave
  the same answers from its code, from today's code with its files, and from today's files. A tenth
  were repeated under valgrind, which offers no AVX-512.
- 20,000 searches of one index from several threads, which agreed with the same made in turn.
- Loops of 98,000 characters, and one through nested splits and rows of three. Also a table given
  twice, a last line cut short, invisible characters, and odd arguments to the demo.

The package builds for JavaScript and 64-bit ARM, but I ran neither. I had no real table or tablet.
