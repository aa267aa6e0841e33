/* A store's export can have hundreds of versions, which mustn't push the rows out of sight. */
.versions { display: grid; align-content: start; max-height: 19rem; padding-block: 0.5rem; overflow-y: auto; }

.version { display: flex; align-items: center; gap: clamp(0.6rem, 2vw, 1.25rem); margin: 0; padding-block: 0.35rem; }
.version + .version { border-top: 1px solid var(--border); }

.name { flex: 1; min-width: 0; overflow-wrap: anywhere; line-height: 1.25; }
.name small { display: block; font-size: 0.75rem; }

label { display: flex; flex: none; align-items: center; gap: 0.3rem; min-height: 2.5rem; margin: 0; font-size: 0.875rem; }
label input { margin: 0; }
