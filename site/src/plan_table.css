.marks { white-space: normal; }
