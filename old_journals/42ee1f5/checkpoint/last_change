ω¬υακ£γÒ