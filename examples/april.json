{"sheets": [{"name": "4月", "cells": [
  {"at": "A1", "text": "横浜港"},
  {"at": "D1", "text": "（単位：トン）"},
  {"at": "F1", "text": "神戸港"},
  {"at": "A2:A3", "text": "仕向地", "borders": {"top": "thin", "bottom": "thin", "left": "thin", "right": "thin"}},
  {"at": "B2:B3", "text": "品名", "borders": {"top": "thin", "bottom": "thin", "left": "thin", "right": "thin"}},
  {"at": "C2:D2", "text": "出荷量", "borders": {"top": "thin", "bottom": "thin", "left": "thin", "right": "thin"}},
  {"at": "F2:F3", "text": "品名", "borders": {"top": "thin", "bottom": "thin", "left": "thin", "right": "thin"}},
  {"at": "G2:G3", "text": "数量（箱）", "borders": {"top": "thin", "bottom": "thin", "left": "thin", "right": "thin"}},
  {"at": "C3", "text": "上旬", "borders": {"top": "thin", "bottom": "thin", "left": "thin", "right": "thin"}},
  {"at": "D3", "text": "下旬", "borders": {"top": "thin", "bottom": "thin", "left": "thin", "right": "thin"}},
  {"at": "A4", "text": "釜山", "borders": {"top": "thin", "bottom": "thin", "left": "thin", "right": "thin"}},
  {"at": "B4", "text": "鋼材", "borders": {"top": "thin", "bottom": "thin", "left": "thin", "right": "thin"}},
  {"at": "C4", "text": "１，２００", "borders": {"top": "thin", "bottom": "thin", "left": "thin", "right": "thin"}},
  {"at": "D4", "text": "３００", "borders": {"top": "thin", "bottom": "thin", "left": "thin", "right": "thin"}},
  {"at": "F4", "text": "置時計", "borders": {"top": "thin", "bottom": "thin", "left": "thin", "right": "thin"}},
  {"at": "G4", "text": "１０", "borders": {"top": "thin", "bottom": "thin", "left": "thin", "right": "thin"}},
  {"at": "A5", "text": "〃", "borders": {"top": "thin", "bottom": "thin", "left": "thin", "right": "thin"}},
  {"at": "B5", "text": "銅線", "borders": {"top": "thin", "bottom": "thin", "left": "thin", "right": "thin"}},
  {"at": "C5", "text": "４５．５", "borders": {"top": "thin", "bottom": "thin", "left": "thin", "right": "thin"}},
  {"at": "D5", "borders": {"top": "thin", "bottom": "thin", "left": "thin", "right": "thin"}},
  {"at": "F5", "text": "温度計", "borders": {"top": "thin", "bottom": "thin", "left": "thin", "right": "thin"}},
  {"at": "G5", "text": "２５", "borders": {"top": "thin", "bottom": "thin", "left": "thin", "right": "thin"}},
  {"at": "A6:B6", "text": "小　計", "borders": {"top": "thin", "bottom": "thin", "left": "thin", "right": "thin"}},
  {"at": "C6", "text": "１，２４５．５", "borders": {"top": "thin", "bottom": "thin", "left": "thin", "right": "thin"}},
  {"at": "D6", "text": "３００", "borders": {"top": "thin", "bottom": "thin", "left": "thin", "right": "thin"}},
  {"at": "F6", "borders": {"top": "thin", "bottom": "thin", "left": "thin", "right": "thin"}},
  {"at": "G6", "text": "３５", "borders": {"top": "thin", "bottom": "thin", "left": "thin", "right": "thin"}},
  {"at": "A7:A8", "text": "上海", "borders": {"top": "thin", "bottom": "thin", "left": "thin", "right": "thin"}},
  {"at": "B7", "text": "鋼材", "borders": {"top": "thin", "bottom": "thin", "left": "thin", "right": "thin"}},
  {"at": "C7", "text": "８００", "borders": {"top": "thin", "bottom": "thin", "left": "thin", "right": "thin"}},
  {"at": "D7", "text": "１００", "borders": {"top": "thin", "bottom": "thin", "left": "thin", "right": "thin"}},
  {"at": "B8", "text": "鉄板", "borders": {"top": "thin", "bottom": "thin", "left": "thin", "right": "thin"}},
  {"at": "C8", "text": "△２０", "borders": {"top": "thin", "bottom": "thin", "left": "thin", "right": "thin"}},
  {"at": "D8", "text": "〃", "borders": {"top": "thin", "bottom": "thin", "left": "thin", "right": "thin"}},
  {"at": "A9", "text": "上海計", "borders": {"top": "thin", "bottom": "thin", "left": "thin", "right": "thin"}},
  {"at": "B9", "borders": {"top": "thin", "bottom": "thin", "left": "thin", "right": "thin"}},
  {"at": "C9", "text": "７９０", "borders": {"top": "thin", "bottom": "thin", "left": "thin", "right": "thin"}},
  {"at": "D9", "text": "２００", "borders": {"top": "thin", "bottom": "thin", "left": "thin", "right": "thin"}},
  {"at": "A10:B10", "text": "合計", "borders": {"top": "thin", "bottom": "thin", "left": "thin", "right": "thin"}},
  {"at": "C10", "text": "２，０２５．５", "borders": {"top": "thin", "bottom": "thin", "left": "thin", "right": "thin"}},
  {"at": "D10", "text": "５００", "borders": {"top": "thin", "bottom": "thin", "left": "thin", "right": "thin"}},
  {"at": "A11", "text": "※速報値"}
]}]}
