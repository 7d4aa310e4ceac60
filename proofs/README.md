# A map of the proofs
The README.md above this folder says what's proved. This page says where each part of the proof is.

## The rules
Read these to see what's promised. Paths are from the project's top.

| File | What it claims |
|-|-|
| runs.stet | Any run of calls, cuts and restarts agrees with a plain list. It rests on proved.stet. |
| proved.stet | What one call does to the reports on the simulated chip, wherever it's cut. It rests on the claims below and on this folder. |
| queue/single_calls.stet, queue/batch_calls.stet | What each call does with any driver, and what it answers if the driver reads a sound chip correctly. flashqueue.stet has the claims about addresses. |
| ring.stet, scan.stet, sectors.stet | What each helper finds, if its reads agree with some image of the chip (`reads_show`), and the order of its writes. |
| chip.stet | Which bits a program or an erase may change. |

The claims speak of a chip's bytes in the words of contents.stet, and of an open queue in those of queue/terms.stet.

Many of them read `claim about_calls() and RULE`. The first part is always true, and only steers the prover, as calls.stet explains. The rest is the rule.

## The steps
This folder only helps to prove those rules. A file only uses those that are listed after it.

| File | What it has |
|-|-|
| appends.stet | Wrappers that make one real `append`, with a map of which leads to which. |
| calls.stet | Wrappers that make one real `open`, `mark_delivered` or `erase_ahead`. |
| stages.stet | Lemmas on the stages that a sector goes through as `append` starts it. |
| writes.stet | Lemmas on what each write, whole or torn, does to the reports that a chip owes. |
| reads.stet | Lemmas on the order of a chip's reports, and where a scan finds each. It's a part of contents.stet. |
| headers.stet | Lemmas on whole and torn headers. It's a part of layout.stet. |

A wrapper's `unfold` lines name the functions between its call and the chip, so a new helper on that path may need one too.

found/ is where `stet prove` saves the proofs that took a long search. Commit what it writes there.
