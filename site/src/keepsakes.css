.portrait {
  flex: none;
  border-radius: 17px 17px 2px 2px;
}

.star { color: var(--gold) }

.small-rose {
  --loop-width: 6;
  flex: none;
}
