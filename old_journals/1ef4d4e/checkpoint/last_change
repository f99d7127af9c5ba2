ש¬רץ¢װ¡״