# Reviews

## 2027-01-09, at 4530572

I drove the built page in Chromium, and changed no code.

**What I tried.** Real output of `find`, `du` and a dozen forms of `ls`, odd folder, shot and layer names, typed lines and sheets, a listing pasted twice, replacing the listing and getting it back, reloads, full storage, 71,000 files in 300 shots, and one shot of 20,000 frames. I also ran 120 random films, with steps, ticks, priorities and delivery times, against a model of my own. Their frames, waits, order of priorities and count of shots on time all agreed, so I found no proved rule broken. The bugs are in how the pasted text is read.

Unless a case says otherwise, the shot list is `sh010 1001-1012`, the listing has columns of path, size and date, paths are like `sh010/comp/v001/sh010_comp_v001.####.exr`, a full sequence has 1001-1012, and every file is 9000 bytes, written at 2027-01-07 12:00. In bugs 1 to 6, no warning shows.

### Bugs, worst first

**1. A failed version is missed if its path has `#`, `%`, `$` or `~`, so the old one passes.**
- Input: `Episode #4/sh010/comp/v001` is full, and `Episode #4/sh010/comp/v002` is an empty folder. List them with the `find` command that Paste recommends.
- Right: sh010 comp v002 1001-1012. README.md says that an empty version is wholly missing, and that the listing may show its folder as a path. `ls -lR` of the same folders gives that job, and so does `Episode 4`.
- Seen: v001 is checked, and Jobs says "No jobs tonight". It's the same under `100% Wolf/`, `//nas/show$/` and `FOXFIL~1/`.

**2. It's also missed in `ls -lR` that's copied from a terminal, if a folder has a space in its name.**
- Input: `Fox Film/sh010/v001/sh010_comp.####.exr` is full, and `Fox Film/sh010/v002` is empty. At a terminal, GNU ls puts such headings in quotes, as in `'./Fox Film/sh010/v002':`.
- Right: sh010 comp v002 1001-1012, since a folder that's called just v002 stands for each layer of the version before it. The same `ls -lR` through a pipe gives that job.
- Seen: v001 is checked, and "No jobs tonight".

**3. An old render hides a hole in v002, if the shot's name has the show's in it.**
- Input: the list is `fox_010 1001-1012`. `fox_v7/fox_010/comp/fox_010_comp.####.exr` is full. `fox_v7/fox_010/comp/v002/fox_010_comp.####.exr` is a day newer, and lacks 1005.
- Right: fox_010 comp v002 1005. README.md says that the show's version is only a layer's if that has none of its own in that folder. With the shot called sh010, that's the job.
- Seen: the old render is checked as v007, v002 is "Older version", and "No jobs tonight".

**4. A layer loses any word that's also in its shot's name, so two layers become one.**
- Input: the list is `fox_010 1001-1012`. Its layer fox_shadow v001 lacks 1005, and its layer shadow v002 is full.
- Right: fox_010 fox_shadow v001 1005, since a layer is named by what follows the shot. With the shot called sh010, that's the job.
- Seen: fox_shadow is taken for an older version of shadow, and "No jobs tonight".
- Likewise, with `forest_010 1001-1012 layers: forest`, and forest and comp both full, nothing needs rendering. The page calls the forest files "main", and makes three jobs for all of forest and comp.

**5. A date with no time is taken for midnight, which loses a rejection and hides stale frames.** `ls -l` prints such a date for a file that's over six months old, or that's ahead of its clock, as a server's can be.
- Input: comp is full, and was written at 2026-06-02 14:30. Reject 1001. Then paste `ls -lR` of the same files, where they're dated `Jun  2  2026`.
- Right: 1001 is still in a job. README.md says that a rejection outlasts a change of tool, until a listing shows another minute, and this one shows no minute.
- Seen: "No jobs tonight". It's the same for `2027-01-07 12:00` and then `2027-01-07`, and for `Jan  9  2027` and then `Jan  9 10:20`.
- Likewise, char was written three minutes ahead of the clock, so `ls -lR` has `Jan  9  2027` for it, and `Jan  9 09:03` for comp. comp is stale, as `find` shows, so it needs a job, or a warning that the times are unknown. The page says "No jobs tonight". With the two dates swapped, it asks for all of a sound comp.

**6. A full stop or brackets in a typed line change the answer.**
- Input: comp is full, and the list is `sh010 1001-1012 changed 2027-01-07 6:30 pm.`
- Right: all of comp is stale, as it is without the full stop, or with `18:30.` Failing that, the line should be reported.
- Seen: "No jobs tonight". It's the same with `6:30pm.`, and with `(changed 2027-01-07 18:30)`.
- Likewise, the list is `sh010 1001-1012 Fox runs, on twos.`, comp v001 is full, and v002 has all its odd frames. There should be no job, and there's none without the full stop. The page asks for 1002-1012x2. `(on twos)` is passed over too.

**7. Render folders that are named by their time hold the page for minutes.**
- Input: 300 shots of 1001-1060 are listed, and the first 150 have full char and comp, in folders such as `sh0010/comp/2026-12-14_1830/`, each with its own time. That's 18,000 lines.
- Right: an answer in seconds, as for the 71,000 files in v001 folders, which open in 4 s.
- Seen: each folder becomes a layer, and each shot with no files is asked for all 299, in 258,552 jobs. The page froze for 52 s on opening the listing, 76 s on Layers and 42 s on Jobs. With 200 such shots, all complete, Layers took 16 s.

**8. A false gap, where a frame has the same digits as the version that follows it.**
- Input: the list is `sh010 1-12`, and `sh010/beauty/v0001/sh010_####_beauty_v0001.exr` has 0001 to 0012.
- Right: no job. README.md allows a number of four digits in the middle of a name.
- Seen: frame 1 is called missing, and gets a job.

### For the owner to decide

README.md names these limits. I saw each one, and none gets a warning.
- **A ticked simulation is cut into jobs that run side by side.** With `sh010 1001-1100` and sim lacking 1009, 1009-1100 becomes five jobs that all start at once. If each frame needs the one before it, the smoke can jump at each cut, and the time done is too early. This one matters most.
- **A simulation that's only partly redone passes.** If sim 1009 is new, 1010-1012 are old and fx is newer than all of them, there's no job, even when ticked.
- **These also give "No jobs tonight":**
  - v001 is exr, and v002 has only png previews.
  - `light_01/sh010/v001` lacks a frame, and `light_02/sh010/v002` is full.
  - `day_v2/sh010/comp/take1` lacks a frame, and `day_v1/sh010/comp/take3` is full.
  - Ten of twelve frames are a tenth of the size of the other two.

README.md doesn't settle these, and none gets a warning either.
- **Should more wordings of a change be read, or reported?** `changed on 2027-01-07 18:30` and `changed:2027-01-07 18:30` are only description, and `changed 2027-01-07 1830` loses its time. So stale frames pass.
- **Should a second range be reported?** `sh010 1001-1006,1009-1012` checks only the first, so a hole at 1010 passes. A sheet with Cut In and Cut Out ahead of First and Last checks only the cut.
- **Should a frame that's both small and stale say so?** Only its size is given, so keeping it leaves one stale frame among rerendered ones.
- **Should a file in another shot's folder be warned of?** `sh020/comp/v002/sh010_comp_v002.####.exr` counts as sh010's v002, and hides a hole in its v001.
- **Should sky_hdr and sky be two layers?** They're one, so a full sky v002 hides a hole in sky_hdr v001.
- **Is the v7 of `fox/v7/sh010/comp` the show's?** It's taken as comp's own, so a render with no version there hides a hole in `comp/v002`.
- **Should a shot that has no char at all be pointed out?** If one of two shots has char, and both have comp, there's no job.

## 2027-01-09, a second review, at 80272ba

I drove the built page in Chromium, and changed no code. The code is the same as in the review above, so its eight bugs are still open. I looked where it didn't.

**What I tried.** Real `find` and `ls -lR` run from other folders, cut short, and through a linked folder. Changing the shot list or the listing after a rejection. Sheets with extra columns, files with a BOM, CRLF or UTF-16, vdb caches, and sequences that reuse a shot's name. Two tabs, typing in the time fields key by key, years 1 and 9999, and a phone's width. 12,000 sequences opened in 8 s, and no step with 15,525 jobs took over 5 s. I also ran 150 random films, with chosen links, ignored layers, pins, small and stale files, and 575 keeps and rejections made by clicking, against a model of my own. Their frames, versions and waits all agreed, so I found no proved rule broken.

The cases have the same defaults as those above. No warning shows unless one is mentioned.

### Bugs, worst first

**1. A rejected frame drops out of the jobs, though its file hasn't changed.**
- Input: comp is full. Reject 1001. Then replace the shot list with a sheet that writes the shot in capitals: `Shot,First,Last` and `SH010,1001,1012`.
- Right: 1001 is still in a job. README.md says that a rejection lasts until a listing shows that the file was written in another minute, and the page finds the same files for SH010.
- Seen: "No jobs tonight". The rejection only comes back if the name is written as sh010 again.
- Likewise, the files are `fox_v7/sh010/comp/sh010_comp.####.exr`. List them from inside fox_v7 with the `find` command that Paste recommends, and reject 1001. Then paste `ls -lR fox_v7`, run from the folder above. The page says "No jobs tonight". It's the same for `fox/sh010/v001/sh010_v001.####.exr`, listed from inside fox and then from above it.

**2. A failed version is missed if its folder is at the top of the listing, so the old one passes.**
- Input: `sh010/comp/v001` is full, and `sh010/comp/v002` is empty. In `sh010/comp`, run `ls -lR` or the recommended `find`, so that the folders are `./v001` and `./v002`.
- Right: sh010 comp v002 1001-1012. README.md says that a folder called just v002 stands for each layer of the version before it, in the same parent folder. The same `find`, run in `sh010`, gives that job.
- Seen: v001 is checked, and "No jobs tonight". It's the same for a whole show that's laid out as `./v001/sh010/comp/sh010_comp.####.exr`, beside an empty `./v002`.

**3. A sheet's row is dropped if its first cell begins with `#`, so a shot that was never rendered gets no job.**
- Input: sh010 comp is full, and sh020 has no files. The shot list is below.

      Notes,Shot,First,Last
      ok,sh010,1001,1012
      #2 fox is late,sh020,1001,1012

- Right: sh020 comp 1001-1012, since every missing frame is in a job. Failing that, the row should be reported.
- Seen: "No jobs tonight". It's the same with a spreadsheet's `#N/A` in a first column called Thumbnail, while `N/A` gives the job. If sh020 has files, a warning says that it isn't in the list.
- Likewise, under the headings `#`, `Shot`, `First` and `Last`, the row `1`, `sh010`, `1001`, `1012` is refused, with "1 needs a frame range". With `No` for `#`, it's read.

**4. A dash in a typed line hides the change or the step beside it.** This is like bug 6 above, but with other input.
- Input: comp is full, and the list is `sh010 1001-1012 Fox runs - changed 2027-01-07 18:30`.
- Right: all of comp is stale, as it is without the dash.
- Seen: "No jobs tonight". It's the same with `–`, and with `changed 2027-01-07 6:30 pm - new fur`.
- Likewise, the list is `sh010 1001-1012 on twos - Fox runs`, comp v001 is full, and v002 has all its odd frames. There should be no job, and there's none without the dash. The page asks for 1002-1012x2, as it does for `Fox runs - on twos`. And `sh010 1001-1012 - Fox runs` is refused, with a warning that it needs a frame range.

**5. A shot whose name is like VER010 has that taken for its version.**
- Input: the list is `ver010 1001-1012`. `ver010/comp/v001/ver010_comp.####.exr` is full, and `ver010/comp/v002` is empty.
- Right: ver010 comp v002 1001-1012. The list says that ver010 is the shot.
- Seen: v001 is checked as v010, and "No jobs tonight". With v001 alone, lacking 1005, the job says to render v010, which doesn't exist.

**6. A complete simulation with subframes gets jobs for layers that don't exist.**
- Input: fx and comp are full. `sh010/sim/v001` has `sh010_sim.####.00.vdb` and `sh010_sim.####.50.vdb` for every frame.
- Right: no job, or else the warning about numbered files that aren't read as frames. README.md allows a frame number between dots.
- Seen: each frame becomes a layer, such as sim_1001, and 168 frames are asked for. With 240 frames and four subframes, it's 58,080 frames in 2,926 jobs.

### For the owner to decide

These follow from README.md's rules, but could hurt. I saw each one, and none gets a warning.
- **A vdb cache and the pictures in its layer hide each other's holes.** A full `fx/v003` of vdbs hides a hole in the exrs of `fx/v001`. In one version, a png flipbook or an exr render hides a hole in the vdbs, with only a note on the shot's card. This one matters most.
- **Two sequences that each have a sh010 are one shot.** A full `sq02/sh010/comp/v002` hides a hole in `sq01/sh010/comp/v001`. That's so even if the files' names begin with sq01 and sq02, and the sheet's Sequence column says sq01.
- **An empty v002 is also missed, so v001 passes,** if it's `./comp_v002` in a listing made inside the shot's folder, or if it's `sh010_comp_v002` and v001's files are `sh010_comp_v001_acescg.####.exr`.
- **A wrong guess about links gives wrong jobs.** A hole in char isn't carried to a layer called `comp01` or `finalComp`. A render layer called `master_beauty` is guessed to be built from comp, so all of it is stale if comp is newer.

README.md doesn't settle these, and none gets a warning either.
- **Should a version that's listed, but whose files aren't, be warned of?** v001 passes if v002 is a link to a folder on another disk, or if `ls -lR` is cut off after v002's own line and before its heading. The recommended `find` leaves such a link out altogether.
- **Should a new layer be pointed out once links have been edited?** Take char out of comp's inputs, and then paste a listing that also has fx. A hole in fx isn't carried to comp.
- **Should a pin that's nearly right be reported?** `comp:v4` with no `layers:`, or after `layer:`, is only description, so v5 is checked. `layers: comp:2` means on twos, so a hole at 1006 passes.
- **Which of two changes counts?** It's the last one written, so `changed 2027-01-07 18:30, changed 2027-01-05` lets stale frames pass.
- **Should a pass that's missing from the newest version be asked for?** If `char/v001` has beauty and depth folders, and `char/v002` has only beauty, v001's depth passes.
- **Is an unlisted sh010_b a shot?** Its comp becomes a layer of sh010 called b_comp, and in a list of two shots, both are asked for it.
