nav {
  --brick: #4d2c45;
  grid-area: building;
  display: flex;
  flex-direction: column;
  justify-content: end;
  /* A long list of guests beside it mustn't push it out of sight. */
  max-height: max(100dvh, 780px);
}

button {
  border-radius: 0;
  color: var(--cream);
  font-size: 0.85rem;
  line-height: 1.2;
  outline-offset: -3px;
}

small {
  display: block;
  color: #dcc6d8;
  font-size: 0.7rem;
}

.attic {
  flex: 0 1 52px;
  display: grid;
  place-content: center;
  min-height: 46px;
  border-bottom: 5px solid #9c7390;
  background: #35305e;
  text-align: center;
  clip-path: polygon(14% 0, 86% 0, 100% calc(100% - 5px), 100% 100%, 0 100%, 0 calc(100% - 5px));
}

.storey {
  flex: 1 1 0;
  display: flex;
  gap: 10px;
  align-items: center;
  width: auto;
  min-height: 44px;
  max-height: 68px;
  margin-inline: 6px;
  padding: 0 8px 0 12px;
  border-bottom: 3px solid #0003;
  background: repeating-linear-gradient(#0000 0 8px, #0000001a 8px 9px) var(--brick);
  text-align: start;
}

button:hover { background-color: #633a59 }
button[aria-current=true] { background-color: #874563 }
:is(.storey, .street)[aria-current=true] { box-shadow: inset 4px 0 var(--gold) }
.name {
  flex: 1;
  min-width: 0;
}

.name small { white-space: nowrap }

.casement {
  width: 31px;
  background: #2b2850;
  box-shadow: 0 0 0 2px #2a1729, 0 4px 0 0 #9c7390;
  transition: background 0.3s;
}

.storey :global(.tenant) {
  opacity: 0.5;
  transition: translate 0.15s, rotate 0.15s;
}

[aria-current=true] :global(.tenant), .finished :global(.tenant) { opacity: 1 }
[aria-current=true] .casement { background: var(--open-window) }

.finished .casement {
  background: #e89b3f;
  box-shadow: 0 0 0 2px #2a1729, 0 4px 0 0 #9c7390, 0 0 16px 2px #ffb84d88;
}

.storey .casement.tapping { background: #ffe2a0 }

.tapping :global(.tenant) {
  opacity: 1;
  translate: 0 -5px;
  rotate: 12deg;
}

.keepsake { width: 38px }

/* The studio is on the ground floor, behind an awning and a front door. */
.street {
  flex: none;
  display: grid;
  place-content: center start;
  gap: 0;
  width: auto;
  height: 46px;
  margin-inline: 6px;
  padding: 0 0 0 53px;
  text-align: start;
  background:
    repeating-linear-gradient(90deg, #c9566b 0 6px, var(--cream) 6px 12px) 6px 6px / 42px 10px no-repeat,
    linear-gradient(90deg, #e89b3f 47%, #2a1729 47% 53%, #e89b3f 53%) 13px 100% / 28px 30px no-repeat,
    #3a2237;
}

@variant one-column {
  nav {
    justify-self: center;
    width: min(100%, 340px);
  }

  .storey { min-height: 54px }
}
