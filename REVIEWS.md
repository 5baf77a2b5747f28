# Reviews

## 2027-01-09, at 4530572

I drove the built page in Chromium, and changed no code.

**What I tried.** Real output of `find`, `du` and a dozen forms of `ls`, odd folder, shot and layer names, typed lines and sheets, a listing pasted twice, replacing the listing and getting it back, reloads, full storage, 71,000 files in 300 shots, and one shot of 20,000 frames. I also ran 120 random films, with steps, ticks, priorities and delivery times, against a model of my own. Their frames, waits, order of priorities and count of shots on time all agreed, so I found no proved rule broken. The bugs are in how the pasted text is read.

Unless a case says otherwise, the shot list is `sh010 1001-1012`, the listing has columns of path, size and date, paths are like `sh010/comp/v001/sh010_comp_v001.####.exr`, a full sequence has 1001-1012, and every file is 9000 bytes, written at 2027-01-07 12:00. In bugs 1 to 6, no warning shows.

### Bugs, worst first

**1. A failed version is missed if its path has `#`, `%`, `$` or `~`, so the old one passes.**
- Input: `Episode #4/sh010/comp/v001` is full, and `Episode #4/sh010/comp/v002` is an empty folder. List them with the `find` command that Paste recommends.
- Right: sh010 comp v002 1001-1012. README.md says that an empty version is wholly missing, and that the listing may show its folder as a path. `ls -lR` of the same folders gives that job, and so does `Episode 4`.
- Seen: v001 is checked, and Jobs says "No jobs tonight". It's the same under `100% Wolf/`, `//nas/show$/` and `FOXFIL~1/`.

**2. It's also missed in `ls -lR` that's copied from a terminal, if a folder has a space in its name.**
- Input: `Fox Film/sh010/v001/sh010_comp.####.exr` is full, and `Fox Film/sh010/v002` is empty. At a terminal, GNU ls puts such headings in quotes, as in `'./Fox Film/sh010/v002':`.
- Right: sh010 comp v002 1001-1012, since a folder that's called just v002 stands for each layer of the version before it. The same `ls -lR` through a pipe gives that job.
- Seen: v001 is checked, and "No jobs tonight".

**3. An old render hides a hole in v002, if the shot's name has the show's in it.**
- Input: the list is `fox_010 1001-1012`. `fox_v7/fox_010/comp/fox_010_comp.####.exr` is full. `fox_v7/fox_010/comp/v002/fox_010_comp.####.exr` is a day newer, and lacks 1005.
- Right: fox_010 comp v002 1005. README.md says that the show's version is only a layer's if that has none of its own in that folder. With the shot called sh010, that's the job.
- Seen: the old render is checked as v007, v002 is "Older version", and "No jobs tonight".

**4. A layer loses any word that's also in its shot's name, so two layers become one.**
- Input: the list is `fox_010 1001-1012`. Its layer fox_shadow v001 lacks 1005, and its layer shadow v002 is full.
- Right: fox_010 fox_shadow v001 1005, since a layer is named by what follows the shot. With the shot called sh010, that's the job.
- Seen: fox_shadow is taken for an older version of shadow, and "No jobs tonight".
- Likewise, with `forest_010 1001-1012 layers: forest`, and forest and comp both full, nothing needs rendering. The page calls the forest files "main", and makes three jobs for all of forest and comp.

**5. A date with no time is taken for midnight, which loses a rejection and hides stale frames.** `ls -l` prints such a date for a file that's over six months old, or that's ahead of its clock, as a server's can be.
- Input: comp is full, and was written at 2026-06-02 14:30. Reject 1001. Then paste `ls -lR` of the same files, where they're dated `Jun  2  2026`.
- Right: 1001 is still in a job. README.md says that a rejection outlasts a change of tool, until a listing shows another minute, and this one shows no minute.
- Seen: "No jobs tonight". It's the same for `2027-01-07 12:00` and then `2027-01-07`, and for `Jan  9  2027` and then `Jan  9 10:20`.
- Likewise, char was written three minutes ahead of the clock, so `ls -lR` has `Jan  9  2027` for it, and `Jan  9 09:03` for comp. comp is stale, as `find` shows, so it needs a job, or a warning that the times are unknown. The page says "No jobs tonight". With the two dates swapped, it asks for all of a sound comp.

**6. A full stop or brackets in a typed line change the answer.**
- Input: comp is full, and the list is `sh010 1001-1012 changed 2027-01-07 6:30 pm.`
- Right: all of comp is stale, as it is without the full stop, or with `18:30.` Failing that, the line should be reported.
- Seen: "No jobs tonight". It's the same with `6:30pm.`, and with `(changed 2027-01-07 18:30)`.
- Likewise, the list is `sh010 1001-1012 Fox runs, on twos.`, comp v001 is full, and v002 has all its odd frames. There should be no job, and there's none without the full stop. The page asks for 1002-1012x2. `(on twos)` is passed over too.

**7. Render folders that are named by their time hold the page for minutes.**
- Input: 300 shots of 1001-1060 are listed, and the first 150 have full char and comp, in folders such as `sh0010/comp/2026-12-14_1830/`, each with its own time. That's 18,000 lines.
- Right: an answer in seconds, as for the 71,000 files in v001 folders, which open in 4 s.
- Seen: each folder becomes a layer, and each shot with no files is asked for all 299, in 258,552 jobs. The page froze for 52 s on opening the listing, 76 s on Layers and 42 s on Jobs. With 200 such shots, all complete, Layers took 16 s.

**8. A false gap, where a frame has the same digits as the version that follows it.**
- Input: the list is `sh010 1-12`, and `sh010/beauty/v0001/sh010_####_beauty_v0001.exr` has 0001 to 0012.
- Right: no job. README.md allows a number of four digits in the middle of a name.
- Seen: frame 1 is called missing, and gets a job.

### For the owner to decide

README.md names these limits. I saw each one, and none gets a warning.
- **A ticked simulation is cut into jobs that run side by side.** With `sh010 1001-1100` and sim lacking 1009, 1009-1100 becomes five jobs that all start at once. If each frame needs the one before it, the smoke can jump at each cut, and the time done is too early. This one matters most.
- **A simulation that's only partly redone passes.** If sim 1009 is new, 1010-1012 are old and fx is newer than all of them, there's no job, even when ticked.
- **These also give "No jobs tonight":**
  - v001 is exr, and v002 has only png previews.
  - `light_01/sh010/v001` lacks a frame, and `light_02/sh010/v002` is full.
  - `day_v2/sh010/comp/take1` lacks a frame, and `day_v1/sh010/comp/take3` is full.
  - Ten of twelve frames are a tenth of the size of the other two.

README.md doesn't settle these, and none gets a warning either.
- **Should more wordings of a change be read, or reported?** `changed on 2027-01-07 18:30` and `changed:2027-01-07 18:30` are only description, and `changed 2027-01-07 1830` loses its time. So stale frames pass.
- **Should a second range be reported?** `sh010 1001-1006,1009-1012` checks only the first, so a hole at 1010 passes. A sheet with Cut In and Cut Out ahead of First and Last checks only the cut.
- **Should a frame that's both small and stale say so?** Only its size is given, so keeping it leaves one stale frame among rerendered ones.
- **Should a file in another shot's folder be warned of?** `sh020/comp/v002/sh010_comp_v002.####.exr` counts as sh010's v002, and hides a hole in its v001.
- **Should sky_hdr and sky be two layers?** They're one, so a full sky v002 hides a hole in sky_hdr v001.
- **Is the v7 of `fox/v7/sh010/comp` the show's?** It's taken as comp's own, so a render with no version there hides a hole in `comp/v002`.
- **Should a shot that has no char at all be pointed out?** If one of two shots has char, and both have comp, there's no job.
