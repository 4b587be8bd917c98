.hold-list { display: grid; grid-template-columns: minmax(0, 1fr); gap: 0.5rem; outline: 0; }
header { display: flex; align-items: center; justify-content: space-between; }
h2 { margin: 0; font-size: 1.15rem; }
p { margin: 0; font-size: 0.85rem; }
ul { display: grid; grid-template-columns: minmax(0, 1fr); gap: 0.5rem; margin: 0; padding: 0; list-style: none; }

.name { white-space: nowrap; }

/* The buttons are beside the name, or under it if it needs the room. */
.hold { display: flex; flex-wrap: wrap; align-items: center; margin: 0; padding-left: 0.6rem; border-left: 4px solid var(--held); line-height: 1.3; }
.hold > strong { overflow: hidden; text-overflow: ellipsis; }
.hold > small { order: 1; width: 100%; }
.buttons { display: flex; margin-left: auto; }

.order { display: grid; grid-template-columns: minmax(0, 1fr); gap: 0.25rem; margin: 0; padding: 0.25rem 0 0.5rem 0.5rem; border: 1px solid var(--border); border-radius: var(--radius); }
h3 { margin: 0; font-size: 0.95rem; }

.left-out { display: grid; justify-items: start; gap: 0.5rem; overflow-wrap: anywhere; }
.left-out li { margin: 0; font-size: 0.85rem; font-weight: 600; }
