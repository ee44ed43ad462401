.last-tag {
  display: inline-block;
  padding: 0 0.3em;
  border: 1px solid;
  border-radius: 4px;
  color: var(--water);
  font-size: 0.9em;
  font-weight: 400;
  line-height: 1.25;
  overflow-wrap: normal;
}

.early { max-width: none; margin-bottom: 0; font-size: 0.8125rem; font-weight: 700; overflow-wrap: anywhere }
