/* The picker fills its cloud. */
select {
  appearance: none;
  width: 100%;
  height: 100%;
  min-height: 0;
  padding: 0;
  border: 0;
  border-radius: inherit;
  background: none;
  box-shadow: none;
  color: inherit;
  font: inherit;
  text-align: center;
  text-align-last: center;
  cursor: pointer;
}
select:hover { color: #ffe08a }
option { background: var(--popover); color: var(--foreground) }
