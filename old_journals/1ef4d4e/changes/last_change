ù¬ž%ÈÃDÙ