.commentary {
  display: flex;
  gap: 12px;
  align-items: center;
  justify-content: space-between;
  min-height: 52px;
  padding: 4px 4px 4px 16px;
  border-radius: var(--radius);
  background: var(--message);
}

p {
  margin: 0;
  font-size: 1.05rem;
  line-height: 1.3;
}

button {
  flex: none;
  min-height: 44px;
}

.clash { background: #5e4020 }
.is-dead_end { background: #6b2038 }
.is-complete { background: var(--inviting) }

@variant narrow {
  .commentary {
    min-height: 68px;
    padding-inline: 12px 8px;
  }

  p { font-size: 0.95rem }
}

/* The way on goes below the message. */
@variant cramped {
  .is-complete {
    flex-wrap: wrap;
    gap: 4px;
    padding: 8px 12px;
  }

  button { flex: auto }
}

@variant sideways {
  .commentary {
    flex: none;
    min-height: 44px;
    padding: 0 0 0 12px;
  }

  p { font-size: 0.95rem }
}
