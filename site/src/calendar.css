ol { display: grid; grid-template-columns: repeat(7, minmax(0, 1fr)); gap: 0.25rem; margin: 0.4rem 0 0.2rem; padding: 0; }
li { position: relative; display: grid; margin: 0; padding: 0.25rem 0; border-radius: 8px; background: #f4ecd2; text-align: center; align-content: space-between; }
li[aria-current="date"] { background: var(--bulb); }
.day { font-size: 0.75rem; font-weight: 700; }
.helped { position: absolute; inset: -0.55rem -0.15rem auto auto; display: grid; padding: 0.15rem; border-radius: 50%; background: var(--plan); color: #fff; font-size: 0.7rem; }
.dinner { font-size: clamp(0.7rem, 1.2vw, 1rem); overflow-wrap: anywhere; }
.dinner.crowded { font-size: 0.7rem; line-height: 1.15; }

b { color: #0b7346; }
b.slip { color: #b3202f; }
