// Shows whichever dialog is open.
import ./editor { Dialog, Editor }
import ./frame_dialogs
import ./help_dialog
import ./print_dialog
import ./setup_dialog

pub fn show(edit editor: Editor, dialog: Dialog) {
  match dialog {
    :help => help_dialog.show(edit editor)
    :setup => setup_dialog.show(edit editor)
    :card_size => setup_dialog.ask_card_size(edit editor)
    :back_text => setup_dialog.ask_back_text(edit editor)
    :print => print_dialog.show(edit editor)
    :report(message) => print_dialog.show_report(edit editor, message)
    :new_frame(kind) => frame_dialogs.add_frame(edit editor, kind)
    :frame_column => frame_dialogs.tie_frame(edit editor)
    :condition_column => frame_dialogs.choose_condition_column(edit editor)
    :condition(column) => frame_dialogs.choose_condition(edit editor, column)
  }
}
