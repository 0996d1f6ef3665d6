#room { min-height: 0 }

svg {
  display: block;
  width: 100%;
  height: 100%;
  outline: none;
  overflow: visible;
  touch-action: none;
  user-select: none;
}


.group-shape { --label-paper: var(--glow) }

/* When the wall is done the lamp comes up, and the labels get out of the way. The backing
   goes dark, since a pale one would glint through the seams where they fall between two pixels. */
.solved { --lamp: 0.85; --fittings: 0; --backing: #2b2620; --backing-delay: 0.45s }
