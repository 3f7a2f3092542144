# Reviews

## 2027-01-08, at 2e39e46
One bug, which is in speed. I saw no wrong answer, panic or packed file that wouldn't load.

### Bug: a search for 10 or 12 strokes takes minutes, if the strokes have other forms
**Input.** A table of 98,000 characters of up to 30 strokes, split down to single strokes, as in
README.md's timings. It has five lines of forms, so that a student can type just the five kinds of
stroke. No two pieces share a form. `table(98000)` gives its text, which packs as version 3 around 2:

```python
import random
def table(size):
    rng = random.Random(1)
    forms = {"一": "㇀", "丨": "亅", "丿": "㇒", "丶": "㇏", "乙": "㇕㇆㇇㇟㇜㇗㇙㇖"}
    rows = {s: 1 for kind in forms for s in kind + forms[kind]}
    strokes = dict(rows)
    names = [chr(0x20000 + n) for n in range(size)]
    def drawn(count):
        if count == 1:
            kind = rng.choices("一丨丿丶乙", [30, 19, 16, 17, 18])[0]
            return rng.choice(forms[kind]) if rng.random() < (0.9 if kind == "乙" else 0.2) else kind
        cut = rng.randint(1, count - 1)
        return rng.choice("⿰⿱⿻⿵") + drawn(cut) + drawn(count - cut)
    early = lambda end: names[rng.randrange(1 + rng.randrange(end))]
    for at, name in enumerate(names):
        while strokes.get(name, 99) > 30:
            rows[name] = drawn(rng.randint(2, 7)) if at < 400 else rng.choice("⿰⿰⿱") + early(214) + early(min(at, size // 8))
            strokes[name] = sum(strokes.get(part, 0) for part in rows[name])
    return "".join([f"{k} {v}\n" for k, v in rows.items()] + [f"{k} = {' '.join(v)}\n" for k, v in forms.items()])
```

Ask for these pieces, with no positions and `limit: 20`:

| Pieces | Took | With `is_exact` | With `table(20000)` |
|-|-|-|-|
| 丶乙一丨丿乙 | 6 s | 0.003 s | 0.9 s |
| 丶乙一丨丿乙一一 | 31 s | 0.02 s | 4 s |
| 丶乙一丨丿乙一一丨乙 | 98 s | 0.02 s | 11 s |
| 丶乙一丨丿乙一一丨乙丿丶 | 316 s | 0.03 s | 23 s |

**Right answer.** The same matches, in a second or so. A student could make these requests, and
README.md gives 0.1 s for "7 to 12 strokes, as a student might give them". It warns of pieces that
compete, but its worst time is 40 s, for a contrived request. And little work is needed: with each
form written as its plain stroke and no lines of forms, the last two requests take 0.12 s, and give
the same characters and strokes left (all 30,779 for ten pieces, and the first 20 for twelve).

**What it did.** It gave those matches after the times above, on a server. On a similar table with
only one form for each stroke, twelve strokes took 7 s.

### For the owner to decide
These are known gaps in README.md or NOTES.md. I tried each, and each could hurt a student.
- **A nested split with a circled number can show the wrong character.** With `与 ⿹②一`, `马 ⿹②一`
  and `吗 ⿰口⿹②一`, 与 finds 吗, which has no 与, and 马 doesn't. That goes against rules 1 and 2,
  with no warning from `pack`. Circled numbers make such clashes likelier, since any two parts with
  as many strokes are written alike. `吉 ⿱⿱十一口` is likewise found by 土 and not by 士.
- **A row of three hides its first two parts as a piece.** 林 doesn't find `彬 ⿲木木彡`.
- **An enclosure has no left or top.** In the demo's table, 辶 on the left finds nothing, and nor does
  广 on the left or at the top.
- **Twelve radicals can take over a second** if most radicals are made of the same few pieces. With
  only 20 of 214 unsplit, and all forms drawn from the commonest 24, they took up to 2.3 s, or 6 s
  around version 1. With 60 unsplit, the worst was 0.3 s. I took the first as unlike real characters.

### What else I tried
All through a separate program that adds the package as README.md says.
- 75,000 searches of 3,000 generated tables, against a model that I wrote from NOTES.md. All agreed.
  They had up to 1,500 characters, all three versions, every mark, positions, forms, exact pieces,
  limits, ties, circled numbers with and without lines, and mixed line endings.
- Either side of version 2's bounds on parts, nodes and depth, with a circled number at the edge, and
  of 2^32 - 1 strokes.
- Odd text: an empty table, byte order marks, `=` and digits as names, wide digits, a variation
  selector, a published table's `[GTKV]`, and a circled number that contains itself.
- A million pieces, 20,000 copies of a piece that has a form, and packing a full-size table as a
  program is built.

I didn't try a real table or a tablet, or forge any files.
