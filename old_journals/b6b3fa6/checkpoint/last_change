ù¬{Æ5’ú³