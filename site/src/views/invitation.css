.invitation { display: flex; flex-wrap: wrap; align-items: center; justify-content: center; gap: 0.3rem 0.8rem; }

/* One click or tap selects the whole link, for copying by hand. */
p { font-size: 0.92rem; line-height: 1.3; text-align: center; overflow-wrap: anywhere; user-select: all; }
