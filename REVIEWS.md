# Reviews

## 2027-01-08, at 01a5b3c

Two bugs were found, and both have since been fixed. Unless it says otherwise, strokes are upright, on the first line, from the waist line to the baseline, and labelled as stems. The sheet is at Upright and Fair, and places are in mm from the left edge.

**Tried in the built page, in Chromium:** writing, labelling, trimming, matching, carrying and Undo; shortcuts in fields, menus and dialogs; two tabs; a real storage quota; 200 kept sheets; printing with 30 odd remarks; and files that were empty, cut short, repeated, wrongly marked or over 20 MB.

**Tried on the rules, with random addresses at four slants,** where nothing was wrong:

- None of 5,869 counted spaces was wide enough to be one of the samples' word gaps.
- Each of 863 spaces was the one matched when it was chosen, and 1,129 ghosts on matched sheets were within their allowances.
- Drawing every stroke backward changed no reading on 60 sheets.
- Of 1,145 labels, every stem and oval was carried to ink 1 mm aside, or 2 mm taller or shorter. A second press added nothing.

### For the owner to decide

Each of these was seen, and could mislead someone or cost them work. Most follow from a rule in README.md.

1. **The widest letter spaces escape criticism.** With stems at 10, 14, 21, 28 and 35, and the first space matched, the critique says "None. All that's labelled is true to the standard." The 7 mm spaces are taken for word gaps, which only the Label step shows. At 6.9 mm, all three are "2.9 mm too wide".
2. **A narrow word gap counts until it's marked.** With stems at 10, 14, 18, 24.9, 28.9 and 32.9, the gap is "2.9 mm too wide". SPEC.md says that gaps never count.
3. **A space can be "Put right" though it hasn't changed.** The earlier try has stems at 10, 14, 18 and 24, and the new one at 12, 18 and 24. The 6 mm space is "Put right", because the median has grown to it. Matching a 4 mm space isn't possible there, as the new try has none.
4. **A carried label on the wrong ink makes false departures.** Labels were carried from an improving hand's sample to a master's faultless one of the same address. On 3 of 40 addresses the master was then faulted, on one of them as "10.9° too slanted", after all 60 of 60 labels had been carried.
5. **A tall letter can be told to grow.** Until its guide is chosen, a small letter of 11 mm is "2.0 mm too short", and one of 13 mm is good.
6. **One sheet that storage has no room for holds up the others.** With a quota of 400 KB, a larger file was opened, and then two remarks were pinned to a small sheet. A reload lost both, though they're saved when that file isn't opened first. The page did say "Your changes couldn't be saved on this device", and asked before reloading, but didn't say which sheet to delete.
7. **A sheet can be saved as a file that won't open,** with no warning. One with 340 m of ink saved as 22.7 MB.
8. **A half-written remark doesn't remember its ink.** "Heavy" was typed for the stem at 10. After a reload it was offered for the next stem selected, at 32, and Enter pinned it there.
9. **A remark that's being reworded prints as its one-line field,** so most of a long one is missing from the printout.
10. **A choice of space that's waiting shows only in the Label step.** Match a space and then mark it as a gap. The critique goes back to "Usually 6.0 mm", and M no longer clears the choice.
11. **Two things can still change the writing.** A palm that lands and lifts before the stylus's first stroke leaves ink, and a file that was saved before it was handed over opens unsealed.

## 2027-01-08, again, at d96a055

This looked where the review above didn't, mostly at selecting ink and at joins. Three more bugs were found, which have since been fixed too. Strokes and places are given in the same way.

**Tried in the built page, in Chromium:** dragging both ways along each of the example's 73 labelled portions; clicks in windows of several sizes, scrolled and not; joins of several shapes; and the gaps that README.md names. Nothing was wrong with these:

- 1,500 random edits on 25 sheets of scribbles, dots and ink at the paper's edges. None panicked, and each sheet and its critique were the same after a reload.
- Remarks with a NUL, half a surrogate pair or joined emoji, through a reload and a file. Typing in the middle of a field, and by an input method.
- An emulated stylus at 240 moves a second, a stroke that ends off the paper, and another tab taking back the selected stroke.
- Printing in dark mode, the table's last page as its rows go, keys after a button is disabled, double clicks, storage that's made to refuse, and over 500 kept sheets.

### For the owner to decide

Each of these was seen, and none is in the list above.

1. **A fault that's still there can be "Put right".** The earlier try has stems at 10, 14, 18 and 22, and the third is 2 mm too short. The new one is the same, begun 2.5 mm further right. The short stem is "Put right", by its neighbour's reading, and the same fault is tagged "New".
2. **The tightest letters escape criticism.** With stems at 10, 14, 18, 18.9 and 22.9, the critique says "None". The other way about, an "a" whose stem is 1.1 mm from its oval is "2.9 mm too tight", so it's told to open further.
3. **The space before a "c" is never judged.** With stems at 6, 10 and 14, and an open oval 6.5 mm further on, the critique says "None. All that's labelled is true to the standard."
4. **A remark can't be pinned to a space, and trying to changes the marks.** On Spread, click at 12, press R and type "too tight, give it more room". No field opens, and the letters act as shortcuts. The space became a word gap, and the sheet's one departure went.
5. **Ctrl+Z in the Critique step undoes a mark, and not the standard.** Pin a remark, go to Critique, press "Italic" and then Ctrl+Z. The slant stays and the remark goes, and that step has no Redo button.
6. **C seals a half-written try for good.** With one of three stems written, C in the Label step and then Undo leaves "The ink is dry", so the rest can't be written.
7. **A verdict can show the very figure that's allowed.** A 5.04 mm space among 4 mm ones is "1.0 mm too wide", where Fair "allows 1.0 mm".
