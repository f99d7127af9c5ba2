ù¬†2±Ô€ª+