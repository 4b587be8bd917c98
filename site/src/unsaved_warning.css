.unsaved { margin: 0; }
