.add-point { justify-self: stretch; min-height: 3rem; border: 1px dashed var(--input); background: none; box-shadow: none }
